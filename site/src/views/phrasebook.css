.habit-name { margin-left: 0.4em; }

@media (max-width: 520px) {
  .habit-name { display: none; }
}
