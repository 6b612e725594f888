.arrow { font-size: 0.8rem; opacity: 0.75 }

.prompt {
  margin: 0;
  padding: 1rem 1.25rem;
  border: 1px dashed #ffffff50;
  border-radius: 4px;
  color: var(--on-desk);
  font-style: italic;
  text-align: center;
}
