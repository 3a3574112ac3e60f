.choices { display: flex; flex-flow: row wrap; gap: .5rem }
.choices label {
  flex: 1; display: flex; gap: .375rem; align-items: center; justify-content: center;
  padding: .625rem .5rem; border: 1px solid var(--border); border-radius: var(--radius);
  font-weight: 500; cursor: pointer;
}
.choices label:has(:checked) { background: var(--secondary); border-color: var(--input) }
.choices .choice-yes:has(:checked) { background: var(--success-soft); border-color: var(--success) }
.choices .choice-no:has(:checked) { background: var(--destructive-soft); border-color: var(--destructive) }
