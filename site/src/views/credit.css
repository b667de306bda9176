.swatch {
  display: inline-block;
  flex: none;
  width: 15px;
  height: 15px;
  border-radius: 2px;
  background: var(--cloth);
}

.source {
  display: inline-flex;
  gap: 0.4em;
  align-items: center;
  color: var(--thread);
  font-size: 0.78rem;
  font-weight: 600;
  vertical-align: middle;
}
