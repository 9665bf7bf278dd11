int parseHTTPHeader_v2(char *read_buf, int buf_len) {
  int rightIndex = strlen(read_buf), writeIndex = 0;
  writeHeader(read_buf, writeIndex);
  return parseBody(read_buf, rightIndex);
}
