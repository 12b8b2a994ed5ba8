.tip { margin: 0; font-size: 0.9rem }
