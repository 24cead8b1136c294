.stats { margin-bottom: 2rem }

.job h3 { margin-bottom: 0.35rem; font-size: 1rem }
.job h3 .muted { font-weight: normal }
.job h3 a { color: inherit }
.job .grow { min-width: 14rem }

.bones { display: grid; grid-template-columns: repeat(auto-fill, minmax(min(20rem, 100%), 1fr)); column-gap: 2rem }
.bones li { border: 0 }
.bones small, .parcels small { display: block }
