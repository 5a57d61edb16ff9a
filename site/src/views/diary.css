.diary { width: min(44rem, 94vw); max-width: none }
header { display: flex; align-items: center; justify-content: space-between }
ol { margin: 0; padding: 0; list-style: none }
li { display: grid; grid-template-columns: 3rem minmax(0, 1fr); margin: 0; padding: 0.6rem 0; border-top: 1px dashed var(--rule) }
b { font-family: var(--font-heading) }
