/* The form is long, so its buttons and any refusal stay in sight. */
footer {
  position: sticky;
  bottom: -1.5rem;
  flex-wrap: wrap;
  padding-block: 0.6rem;
  background: var(--popover, var(--card));
}
.alert { flex: 0 0 100%; margin: 0 }
input { scroll-margin-bottom: 4rem }

/* Above a phone's keyboard, there may be room for just the field. */
@media (height < 320px) {
  footer { position: static }
}
