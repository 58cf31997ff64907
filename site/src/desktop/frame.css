.frame {
  display: flex;
  flex-direction: column;
  height: calc(100% - 5px);
  margin: 0 5px 5px 0;
  overflow: hidden;
  background: var(--paper);
  border: 2px solid var(--ink);
  border-radius: 5px;
  box-shadow: 5px 5px 0 #0004;
}

header {
  display: flex;
  gap: 10px;
  align-items: center;
  padding: 5px 8px;
  background: var(--chrome);
  border-bottom: 2px solid var(--ink);
}

header::before, header::after {
  content: "";
  flex: 1;
  height: 10px;
  background: repeating-linear-gradient(#8c8371 0 1px, transparent 1px 3px);
}

h2 { margin: 0; font: bold 14px/18px var(--font-sans) }
.contents { display: flex; flex: 1; flex-direction: column; min-height: 0; overflow: auto }
