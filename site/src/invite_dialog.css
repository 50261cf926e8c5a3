.invitation { padding: 0.75rem; user-select: all }
