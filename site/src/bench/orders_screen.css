.qualities { display: inline-flex; gap: 0.25rem }
.standing { display: inline-flex; flex-wrap: wrap; gap: 0.25rem }
