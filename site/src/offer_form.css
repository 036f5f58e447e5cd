form { max-width: none }
output { font-weight: 600 }
.source { margin: 0; overflow-wrap: anywhere }
