#workers { display: flex; flex-wrap: wrap; gap: 0 1rem; align-items: center; margin-top: 0.4rem }
.control { display: flex; flex: 3 1 19rem; gap: 0.6rem; align-items: center }
input { flex: 1; min-width: 0; max-width: none; min-height: 2rem }
small { flex: 2 1 17rem; font-size: 0.78rem }

/* There's room for the widest figure, so that the slider keeps its length as it's dragged. */
strong { min-width: 5ch; text-align: end }
