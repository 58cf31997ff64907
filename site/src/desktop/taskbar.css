.taskbar {
  display: flex;
  gap: 6px 22px;
  align-items: center;
  padding: 6px 14px;
  background: var(--chrome);
  border-top: 2px solid var(--ink);
}

.quota { width: 120px }
.year { display: flex; flex: 1; gap: 5px }
.year small { color: var(--faint-ink) }
.today { display: grid; min-width: 92px; margin: 0; line-height: 1.3; text-align: right }
.today b { font-size: 15px }
.time-buttons { display: flex; gap: 8px }

.pips { display: flex; gap: 2px }
i { flex: 1; height: 12px; background: var(--paper); border: 1px solid #8c8371 }
.filled { background: var(--alarm); border-color: var(--ink) }
.fudged { background: repeating-linear-gradient(135deg, var(--alarm) 0 2px, #fff 2px 4px) }
.past { background: var(--wallpaper); border-color: var(--wallpaper) }
.now { background: var(--highlight); border: 2px solid var(--ink) }

@media (max-width: 999px) {
  .taskbar { flex-wrap: wrap; justify-content: space-between; column-gap: 10px }
  .year { display: none }
  .time-buttons { flex: 1 0 240px }
  .time-buttons :global(button) { flex: 1 }
}
