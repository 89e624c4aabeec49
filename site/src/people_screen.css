.list > li { gap: .75rem; align-items: center }
