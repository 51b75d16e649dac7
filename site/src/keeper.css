.keeper { display: grid; gap: 0.375rem }
a { display: inline-flex; align-items: center; gap: 0.25rem }
