.costs { height: var(--costs-height) }
.cost { position: relative; display: grid; place-self: stretch; align-content: center; gap: 2px; padding: 0 2px 4px; text-align: center }
b { color: var(--alarm); font-size: 0.85rem; line-height: 1.2 }

/* The scroll margin keeps a button that the keys have reached clear of the rows' heads. */
button {
  min-width: 0;
  height: 2.4rem;
  padding: 0 2px;
  font-size: 0.72rem;
  line-height: 1.1;
  white-space: normal;
  text-wrap: balance;
  scroll-margin-left: calc(var(--head-width) + 4px);
}
