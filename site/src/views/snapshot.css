.snapshot { flex: none; width: 200px; border-radius: 18px 18px 18px 5px; }
