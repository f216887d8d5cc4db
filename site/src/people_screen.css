/* On a phone, a person's buttons go under their name. */
li { flex-wrap: wrap }
li > div { flex: 1 1 14rem }
