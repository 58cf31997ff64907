.chain { display: flex; flex-wrap: wrap; gap: 5px; margin: 0; padding: 0; list-style: none }
.chain li { margin: 0 }
.chain li + li::before { content: "→"; margin-right: 5px }

.part {
  display: inline-block;
  width: auto;
  padding: 1px 6px;
  font: bold 13px/17px var(--font-typed);
  color: var(--ink);
  background: var(--kind);
  border: 1px solid var(--ink);
  border-radius: 2px;
}

.part.cut { color: var(--alarm); text-decoration: line-through; background: none; border: 1px dashed }
