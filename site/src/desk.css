.desk {
  display: grid;
  gap: 10px;
  padding: 14px 16px 16px;
  border: 1px solid #6d5a2c;
  border-radius: 12px;
  background: var(--panel);
}

p { margin: 0; line-height: 1.35; }
[role="status"] { min-height: 2.7em; }

.buttons { display: flex; flex-wrap: wrap; gap: 8px; }
.buttons button { min-height: 44px; font-size: 1rem; }
.buttons .primary { flex: 1; font-weight: 700; }
