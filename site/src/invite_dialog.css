.invitation { padding: 0.75rem; overflow-wrap: anywhere; user-select: all }
