h3 { margin: 20px 0 6px; font-size: 1rem; }
p { margin: 8px 0; line-height: 1.55; }
