.desired { width: 6.5rem; text-align: end; }
select { width: 11.5rem; }
.result { display: flex; flex-wrap: wrap; align-items: center; gap: 0.2rem 0.5rem; }
