h2 { outline: none }
.topics { display: grid; grid-template-columns: repeat(auto-fit, minmax(min(18rem, 100%), 1fr)); gap: 18px 28px }
h3 { margin: 0 0 4px; color: var(--lamp); font-size: 1rem }
p { margin: 0; line-height: 1.5 }
