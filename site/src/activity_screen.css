.events > li { flex-wrap: nowrap }
.events > li > div { flex: 1; min-width: 0 }

.topic {
  display: grid;
  flex: none;
  place-items: center;
  width: 2.25rem;
  height: 2.25rem;
  border-radius: 50%;
  background: var(--muted);
  color: var(--muted-foreground);
}
