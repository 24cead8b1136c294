.total b { font-size: 1.2rem }
