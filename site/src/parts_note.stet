// Names a subtotal's parts. Its class also sets the subtotal's row apart in a table.
pub view PartsNote(formula: Text?) {
  if formula is some(parts) { <small class="subline parts">" = {parts}"</small> }
}
