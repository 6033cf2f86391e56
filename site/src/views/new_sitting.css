fieldset span { display: grid }

fieldset small { color: var(--muted-foreground) }
