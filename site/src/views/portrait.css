.portrait { flex: none; width: var(--portrait-size, 30px); height: var(--portrait-size, 30px); border-radius: 50%; }
.mouth { transition: d 0.5s; }
