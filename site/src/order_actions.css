.packing { padding-inline-start: 2.5rem; overflow-wrap: anywhere }

@media print { .unprinted { display: none } }
