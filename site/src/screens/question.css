.verdict {
  --tone: var(--wrong);
  display: flex;
  align-items: center;
  justify-content: space-between;
  gap: 1rem;
  padding: .75rem 1rem;
  border-radius: 10px;
  background: color-mix(in srgb, var(--tone) 11%, transparent);
}
.verdict.right { --tone: var(--right) }
.verdict h3 { display: flex; align-items: center; gap: .35rem; margin: 0; color: var(--tone) }
.verdict p { font-size: .925rem }

.go-on { flex: none; min-height: 2.75rem }
