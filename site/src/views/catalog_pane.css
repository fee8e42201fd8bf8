.source { margin-inline-start: auto; padding-inline-end: 4px }
.display { display: flex; flex: 1; flex-direction: column; min-height: 0; margin: 0; padding: 0 }

.legend {
  display: flex;
  flex-wrap: wrap;
  gap: 2px 18px;
  margin: 0;
  padding: 7px 16px;
  border-top: 1px solid var(--border);
  color: var(--muted-foreground);
  font-size: 12px;
  list-style: none;
}
.legend li { display: flex; align-items: center; gap: 6px; margin: 0 }

.dot { box-sizing: border-box; width: 8px; height: 8px; border-radius: 50%; background: var(--input) }
.dot.square { border-radius: 0 }
.dot.ring { border: 1px solid #d9534f; background: none }
.dashes { width: 16px; border-top: 1.5px dashed var(--foreground) }
