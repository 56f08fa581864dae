/* In one column, it comes after all the runs. */
@media screen and (max-width: 760px) {
  .setup { order: 2 }
}
