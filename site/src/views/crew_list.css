section { display: grid; gap: 6px; align-content: start }
header { display: flex; align-items: center; justify-content: space-between; margin-bottom: 4px }
p { margin: 0 }

.crew {
  justify-content: start;
  height: auto;
  min-height: 42px;
  padding: 4px 10px;
  border-color: var(--edge);
  background: var(--rock);
  font-weight: 400;
  text-align: start;
  white-space: normal;
  overflow-wrap: anywhere;
}

.crew:hover { border-color: var(--ice) }
.crew[aria-pressed="true"] { background: var(--ice); color: var(--night) }
.crew span { flex: 1 1 auto; font-size: 0.88rem }
.crew small { color: inherit; white-space: nowrap }
.crew .overdue { padding: 2px 6px; border-radius: 4px; background: var(--doubt); color: var(--night) }
