.how-to-play { width: 46rem; max-width: calc(100vw - 1.5rem) }
header { display: flex; align-items: center; justify-content: space-between }
h2, h3, p { margin: 0 }
h3 { margin-bottom: 0.4rem; color: var(--lagoon) }
b { color: var(--gold) }
.how-to-play > p { margin-block: 0.8rem }
.example { display: flex; flex-wrap: wrap; justify-content: center; align-items: center; gap: 0.4rem }
.example span { padding: 0.7em 0.8em; border-radius: 50%; background: linear-gradient(#f5a130, var(--gold) 25%, var(--cream) 25%); color: var(--night); font-weight: 800; letter-spacing: 0.1em }
.sides { display: grid; grid-template-columns: repeat(auto-fit, minmax(15rem, 1fr)); gap: 1rem 2rem }
section p { margin-bottom: 0.6rem }
ul { display: grid; gap: 0.5rem; margin: 0; padding: 0; list-style: none }
ul + h3 { margin-top: 1rem }
