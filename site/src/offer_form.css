form { max-width: none }
output { font-weight: 600 }
.source { overflow-wrap: anywhere }
