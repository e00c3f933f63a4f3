.question { width: min(40rem, 100vw - 1rem); max-width: none }
.question > :global(button) { width: 100%; min-height: 44px; background: var(--rock) }
.reply { flex-wrap: wrap; height: auto; padding-block: 6px; white-space: normal }
p:empty { display: none }
.answers { display: grid; gap: 8px }

.answer {
  flex-wrap: wrap;
  justify-content: start;
  gap: 4px 18px;
  height: auto;
  padding: 6px 14px 10px;
  border-color: var(--edge);
  background: var(--rock);
  text-align: start;
  white-space: normal;
}

.answer:hover { border-color: var(--ice) }
.answer div { display: grid; flex: 1 1 14rem; gap: 3px }
.answer small { font-size: 0.87rem; font-weight: 400 }

.intrudes { justify-self: start; padding: 1px 8px; border-radius: 4px; background: #c4170c; color: white }

/* The safe answer has the focus, and mustn't scroll the question out of a short window. */
footer { position: sticky; bottom: 0; pointer-events: none }
footer > :global(button) { background: var(--night); pointer-events: auto }
