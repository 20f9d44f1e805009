.save-notices { max-width: 560px; margin: 0 auto; padding: 0 8px; }
p { width: fit-content; margin: 6px auto 0; padding: 5px 12px; border: 1px solid var(--bad); font-size: 0.9rem; line-height: 1.3; }

@media (max-width: 760px) {
  p { font-size: 0.8rem; }
}
