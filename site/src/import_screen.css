form { max-width: 52rem }
#findings { --gap: 2rem; scroll-margin-top: 4.5rem }
