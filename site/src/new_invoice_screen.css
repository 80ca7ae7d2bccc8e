.order-picker { max-width: 44rem }
.order-picker :global([role=listbox]) { max-height: none }
.order-picker :global([role=option]) { padding-block: .5rem }
.invoice-entry { display: flex; flex-wrap: wrap; gap: 2rem; align-items: start }
.invoice-entry > form { flex: 3 1 26rem }
.invoice-entry > aside { flex: 2 1 18rem }
.chosen-order { display: flex; justify-content: space-between; gap: 1rem; padding-block-end: 1rem; border-block-end: 1px solid var(--border); font-weight: 600 }
