div { position: absolute; inset: 0 0 auto; z-index: -1 }
