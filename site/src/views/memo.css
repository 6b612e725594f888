#memo {
  display: flex;
  align-items: center;
  gap: 0.4rem;
  margin-top: 0.5rem;
  padding: 0.5rem 0.3rem 0.5rem 0.7rem;
  background: #d9ecf7;
  box-shadow: 0 2px 5px #0004;
  rotate: -0.4deg;

  p { flex: 1; margin: 0; line-height: 1.25 }
  button { flex: none }
  button:not(.ghost) { border: 1px solid var(--pen); color: var(--pen); background: #fff }
}
