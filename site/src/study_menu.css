.title {
  max-width: min(16rem, 30vw);
  overflow: hidden;
  text-overflow: ellipsis;
  white-space: nowrap;
}
