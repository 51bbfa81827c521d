a { color: inherit; font-weight: 600; text-decoration: none }
a:hover { text-decoration: underline }
.place { white-space: nowrap }
.strip { display: inline-flex; flex-wrap: wrap; gap: 2px; max-width: 21rem }
.strip .score { width: 1.25rem; height: 1.25rem; border-radius: 4px; font-size: .72rem }
.name { display: inline-flex; flex-wrap: wrap; gap: .15rem .5rem; align-items: center }
