// Opens an uploaded file. server/attachments can only send one, under an ETag that it keeps to
// itself, and doesn't tell the file's name either. So this finds it by its size and hash.
import codec
import error
import io
import sha256 { Sha256 }
import server/attachments
import ./state { database, Trace }

// Fails with 503 if the file is damaged, or if its trace has just been replaced or deleted.
pub fn open(trace: Trace) -> io.File {
  folder: Path = "{database.upload_folder().path}/blobs"
  size = trace.file.blob.size

  // On disk, a file has the uploaded bytes and then a few checksums.
  var candidates = io.list(folder)
  candidates.retain(it => it.stat.kind is :file and 0 <= it.stat.size - size <= 64 + size / 1_000)

  // It was written just before its trace was saved, so it's nearly always the first of these.
  candidates.sort_by(it => (it.stat.modified.moment() - trace.uploaded_at).micros().abs())
  for candidate in candidates {
    opened = io.open("{folder}/{candidate.name}") catch io.Error { reason: :missing, .. } {
      continue
    }

    if has_bytes_of(opened, trace.file) { return opened }
  }

  fail error.unavailable("a trace's file is missing or damaged")
}

fn has_bytes_of(opened: io.File, file: attachments.File) -> Bool {
  var hash = Sha256.new()
  opened.read_with(0, file.blob.size, chunk => hash.add(chunk))
  codec.hex(hash.digest()) == file.sha256
}
