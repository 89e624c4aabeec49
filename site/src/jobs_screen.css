.job-link { display: inline-flex; gap: .6rem; align-items: center; vertical-align: middle }
