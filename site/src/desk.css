[role="status"] { min-height: 2.7em; }
