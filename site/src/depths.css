.desired { width: 5.6rem; text-align: end; }
select { width: 11rem; }
.result { display: flex; flex-wrap: wrap; align-items: center; gap: 0.2rem 0.4rem; font-size: 0.82rem; line-height: 1.15; }
