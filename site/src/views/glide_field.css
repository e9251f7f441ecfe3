.named { flex-basis: 7rem }
