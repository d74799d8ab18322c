/* On a phone, a person's buttons get a line of their own. */
.list > li > div { flex: 1 1 18rem }
