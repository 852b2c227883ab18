// Reads the pay in Australian job advertisements, and restates it on a comparable basis.
