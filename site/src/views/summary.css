blockquote {
  margin: auto 0 0;
  padding: 0 0 0 0.7rem;
  border-inline-start: 3px solid var(--rule);
  color: var(--foreground);
  font-size: 0.78rem;
  line-height: 1.4;
}
