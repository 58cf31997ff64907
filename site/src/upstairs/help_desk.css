.inbox {
  flex: none;
  max-height: 32%;
  margin: 0;
  padding: 0;
  overflow: auto;
  list-style: none;
  background: #fff;
  border-bottom: 2px solid var(--ink);
}

.inbox li { margin: 0; border-bottom: 1px solid #eee7d6 }
.inbox button { display: flex; gap: 8px; align-items: center; width: 100%; padding: 5px 12px; font-size: 13px }
.inbox [aria-current="true"] { background: #ffe9a8 }
.inbox small { flex: none; font-size: 11px; font-weight: normal }
.inbox .unread { font-weight: bold; box-shadow: inset 4px 0 var(--alarm) }
.sender { flex: none; width: 84px; white-space: nowrap }
.subject { flex: 1; overflow: hidden; text-overflow: ellipsis; white-space: nowrap }

.letter { display: grid; gap: 12px; align-content: start; padding: 16px; overflow: auto }
header { display: flex; gap: 12px; align-items: center }
h3, p { margin: 0 }
h3 { font-size: 17px; line-height: 1.25 }
.body { font: 14.5px/1.55 var(--font-heading); white-space: pre-line }
.reply { color: var(--good) }

.director {
  display: grid;
  flex: none;
  place-items: center;
  width: 52px;
  height: 52px;
  font-size: 22px;
  color: var(--highlight);
  background: var(--ink);
  border-radius: 50%;
}
