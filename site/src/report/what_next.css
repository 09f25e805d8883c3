#advice { --gap: 0.6rem; margin-bottom: 2rem }
