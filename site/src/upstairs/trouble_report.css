p { margin: 0 }
.outcome { padding: 7px 10px; background: #ece5d0; border-radius: 3px }
.unsettled { color: #7d2118; background: #f8dcd2 }
details { margin: 0; padding: 0; border: 0 }
summary { padding: 2px 0; font-weight: bold; color: var(--primary-text) }
.causes { display: grid; gap: 8px; margin: 6px 0 0 }

.entry {
  padding: 6px 10px;
  font: bold 14px var(--font-typed);
  background: #fff;
  border: 1px solid var(--rule);
}

.entry small { display: block; font-weight: normal }
