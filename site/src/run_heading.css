.run-heading { display: flex; flex-wrap: wrap; align-items: baseline; gap: 0 8px }
.run-heading small { margin-left: auto; color: var(--muted-foreground) }

.step-number {
  width: 22px;
  border-radius: 50%;
  background: var(--accent);
  font-size: 0.86em;
  font-weight: 700;
  line-height: 22px;
  text-align: center;
}

.step-number.done { background: var(--primary); color: var(--primary-foreground) }
