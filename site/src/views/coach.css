.coach {
  display: flex;
  align-items: center;
  gap: 0.6rem;
  padding: 0.55rem 0.75rem;
  border-radius: 12px;
  background: light-dark(#e7f1dc, #2c3d31);
}

p { flex: 1; margin: 0; line-height: 1.35; }
button { background: var(--sheet); border: 1px solid var(--accepted); color: var(--accepted); font-weight: 600; }
