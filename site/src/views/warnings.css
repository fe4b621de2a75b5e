.duplicate-warning, .ending-warning, .peel-warning, .withdrawal-warning { color: var(--warning-red); font-size: 0.8rem }
