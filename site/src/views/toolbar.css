header { gap: 0.25rem 0.75rem }
#period { margin-inline-end: auto }
