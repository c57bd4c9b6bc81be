.next-step {
  position: sticky;
  bottom: 0;
  z-index: 2;
  display: flex;
  flex-wrap: wrap;
  align-items: center;
  justify-content: space-between;
  gap: 8px;
  padding: 10px 18px;
  border-top: 1px solid var(--rule);
  border-radius: 0 0 var(--radius) var(--radius);
  background: #f1e8d0;
}

button { min-height: 40px }
.objection { flex-basis: 100%; font-size: 0.88rem; color: var(--alarm) }
