li { flex-wrap: wrap; align-items: center }
li > div { flex: 1 1 9rem }
