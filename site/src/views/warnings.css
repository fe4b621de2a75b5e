.duplicate-warning, .ending-warning, .peel-warning, .withdrawal-warning { color: #b02a20; font-size: 0.8rem }
