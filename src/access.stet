// Works out who may be let into a new file, from who may use the inputs.
import file_details
import io
import unix { Metadata }

pub type Access { metadata: Metadata, has_access_list: Bool }

pub fn Access.of(file: io.File) -> Access {
  metadata = file_details.metadata_of(file)
  names = file_details.attributes(file) catch io.Error { reason: :unsupported, .. } { [] }
  Access { metadata, has_access_list: names.any(name => name == "system.posix_acl_access".bytes) }
}

// The system takes the umask off this.
pub fn new_file_mode(input: Access, base: Access?) -> Int {
  claim input.metadata.kind != :file or result & 0o077 & ~input.metadata.mode == 0
  claim base is not some(other)
    or other.metadata.kind != :file
    or result & 0o077 & ~other.metadata.mode == 0
  claim if input.has_access_list or base?.has_access_list == true { result & 0o077 == 0 }

  0o600 | (allowed_by(input) & (base.map(other => allowed_by(other)) else 0o066))
}

// An access list may shut out people whom the mode seems to let in.
fn allowed_by(input: Access) -> Int {
  if input.has_access_list { return 0 }
  if input.metadata.kind == :file { input.metadata.mode & 0o066 } else { 0o066 }
}
