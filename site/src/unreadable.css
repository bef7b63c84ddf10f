@media print {
  .held { display: none }
}
