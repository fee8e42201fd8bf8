.details { height: 100%; outline: none }
