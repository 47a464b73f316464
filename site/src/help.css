.help { width: 38rem; max-width: calc(100vw - 24px) }
header { display: flex; align-items: center; justify-content: space-between }
h3 { margin: 14px 0 0 }
p, ul { margin: 6px 0 }
ul { padding-left: 1.2rem }
